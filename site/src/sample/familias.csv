família;nome da família;pessoa;nome;nascimento;renda;responsável
H01;Silva;P01;Maria Silva;12/04/1979;600;sim
H01;Silva;P02;Ana Silva;03/02/2005;380;
H01;Silva;P03;Pedro Silva;21/09/2012;0;
H01;Silva;P04;Lucas Silva;30/01/2016;0;
H02;Oliveira;P05;Rita Oliveira;08/07/1990;900;sim
H02;Oliveira;P06;Aparecida Oliveira;12/10/1963;300;
H02;Oliveira;P07;Davi Oliveira;17/03/2014;0;
H02;Oliveira;P08;Júlia Oliveira;02/11/2018;0;
H03;Souza;P09;Carlos Souza;25/05/1986;2100;sim
H04;Santos;P10;Francisca Santos;01/12/1975;350;sim
H04;Santos;P11;Tiago Santos;14/06/2002;1621;
H04;Santos;P12;Bianca Santos;09/08/2011;0;
H05;Pereira;P13;Camila Pereira;29/03/2001;320;sim
H05;Pereira;P14;Enzo Pereira;06/05/2022;0;
H06;Ferreira;P15;Luciana Ferreira;19/01/1993;250;sim
H06;Ferreira;P16;José Ferreira;03/09/1990;400;
H06;Ferreira;P17;Miguel Ferreira;27/04/2017;0;
H06;Ferreira;P18;Alice Ferreira;15/12/2020;0;
H07;Almeida;P19;Benedita Almeida;11/02/1948;1621;sim
H07;Almeida;P20;Sandra Almeida;30/08/1984;280;
H07;Almeida;P21;Caio Almeida;05/06/2013;0;
H08;Nascimento;P22;Raimundo Nascimento;23/11/1971;500;sim
H08;Nascimento;P23;Iracema Nascimento;02/03/1974;120;
H08;Nascimento;P24;Yara Nascimento;08/01/2012;0;
H09;Lima;P25;Patrícia Lima;17/10/1988;620;sim
H09;Lima;P26;Gabriel Lima;22/02/2015;0;
H09;Lima;P27;Sofia Lima;11/07/2019;0;
H10;Rocha;P28;Antônio Rocha;06/06/1985;410;sim
H10;Rocha;P29;Wesley Rocha;04/04/2004;950;
H11;Barbosa;P30;Neide Barbosa;14/09/1966;200;sim
H11;Barbosa;P31;Osvaldo Barbosa;26/01/1962;0;
H12;Araújo;P32;Jéssica Araújo;18/05/1996;400;sim
H12;Araújo;P33;Théo Araújo;09/10/2021;0;
H13;Cardoso;P34;Marcos Cardoso;24/12/1982;1800;sim
H13;Cardoso;P35;Elaine Cardoso;13/03/1985;380;
H13;Cardoso;P36;Laura Cardoso;28/11/2010;0;
H13;Cardoso;P37;Heitor Cardoso;16/08/2015;0;
H14;Ribeiro;P38;Vanessa Ribeiro;20/02/1998;420;sim
H14;Ribeiro;P39;Diego Ribeiro;31/07/1995;380;
H14;Ribeiro;P40;Manuela Ribeiro;12/09/2022;0;
H15;Gomes;P41;Sebastião Gomes;20/01/1957;1621;sim
H15;Gomes;P42;Kátia Gomes;05/11/1999;0;
H15;Gomes;P43;Ravi Gomes;03/03/2023;0;
H16;Teixeira;P44;Conceição Teixeira;08/12/1969;180;sim
H16;Teixeira;P45;Igor Teixeira;15/04/2013;0;
