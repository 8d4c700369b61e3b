META
key;value
subunit;Centro
unit;Vila Aurora
budget;500000.00
max_length;3
num_votes;6
PROJECTS
project_id;name;cost
1;Asfalto da Rua das Flores;180000.00
2;Drenagem da Rua das Flores;120000.00
3;Creche do Morro Alto;260000.00
4;Iluminação da Praça;45000.50
5;Quadra Coberta;150000.00
VOTES
voter_id;vote
101;1,2
102;1,3
103;3,4,5
104;1,2,3,4
105;5
106;2
