action;project;into;cost
merged;Drenagem da Rua das Flores;Asfalto da Rua das Flores;270.000,00
withdrawn;Quadra Coberta
