META
key;value
subunit;Ribeira
unit;Vila Aurora
budget;R$ 500.000,00
max_length;3
num_votes;5
PROJECTS
project_id;name;cost
1;Creche do Morro Alto;260.000,00
2;ILUMINAÇÃO DA PRAÇA;45.000,50
3;Drenagem da Rua das Flores;120.000,00
4;Ponte do Córrego;184.999,50
VOTES
voter_id;vote
201;3,4
202;1,2
203;3,7
202;4
204;3
