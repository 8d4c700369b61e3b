META
key;value
polling_places;Centro,Ribeira
vote_type;approval
rule;greedy
budget;500000.00
funded_cost;500000.00
num_projects;4
num_votes;7
num_refused;4
min_length_as_cast;1
max_length_as_cast;3
unit;Vila Aurora
PROJECTS
project_id;name;cost;votes;selected;listed_as
1;Asfalto da Rua das Flores;270000.00;5;1;Centro:1
2;Creche do Morro Alto;260000.00;3;0;Centro:3,Ribeira:1
4;Iluminação da Praça;45000.50;2;1;Centro:4,Ribeira:2
5;Ponte do Córrego;184999.50;1;1;Ribeira:4
CHANGES
project_id;name;cost;action;into;listed_as
3;Drenagem da Rua das Flores;120000.00;merged;1;Centro:2,Ribeira:3
6;Quadra Coberta;150000.00;withdrawn;;Centro:5
VOTES
polling_place;line;voter_id;vote
Centro;17;101;1
Centro;18;102;1,2
Centro;19;103;2,4
Centro;22;106;1
Ribeira;16;201;1,5
Ribeira;17;202;2,4
Ribeira;20;204;1
REFUSED
polling_place;line;voter_id;reason;as_sent
Centro;20;104;it chooses more projects than max_length;"104;1,2,3,4"
Centro;21;105;all of its projects were withdrawn;"105;5"
Ribeira;18;203;its polling place has no project 7;"203;3,7"
Ribeira;19;202;its voter had already voted;"202;4"
