household,household_name,person,name,born,income,responsible
H01,Silva,P01,Maria Silva,1979-04-12,600,yes
H01,Silva,P02,Ana Silva,2005-02-03,380,
H01,Silva,P03,Pedro Silva,2012-09-21,0,
H01,Silva,P04,Lucas Silva,2016-01-30,0,
H02,Oliveira,P05,Rita Oliveira,1990-07-08,900,yes
H02,Oliveira,P06,Aparecida Oliveira,1963-10-12,300,
H02,Oliveira,P07,Davi Oliveira,2014-03-17,0,
H02,Oliveira,P08,Júlia Oliveira,2018-11-02,0,
H03,Souza,P09,Carlos Souza,1986-05-25,2100,yes
H04,Santos,P10,Francisca Santos,1975-12-01,350,yes
H04,Santos,P11,Tiago Santos,2002-06-14,1621,
H04,Santos,P12,Bianca Santos,2011-08-09,0,
H05,Pereira,P13,Camila Pereira,2001-03-29,320,yes
H05,Pereira,P14,Enzo Pereira,2022-05-06,0,
H06,Ferreira,P15,Luciana Ferreira,1993-01-19,250,yes
H06,Ferreira,P16,José Ferreira,1990-09-03,400,
H06,Ferreira,P17,Miguel Ferreira,2017-04-27,0,
H06,Ferreira,P18,Alice Ferreira,2020-12-15,0,
H07,Almeida,P19,Benedita Almeida,1948-02-11,1621,yes
H07,Almeida,P20,Sandra Almeida,1984-08-30,280,
H07,Almeida,P21,Caio Almeida,2013-06-05,0,
H08,Nascimento,P22,Raimundo Nascimento,1971-11-23,500,yes
H08,Nascimento,P23,Iracema Nascimento,1974-03-02,120,
H08,Nascimento,P24,Yara Nascimento,2012-01-08,0,
H09,Lima,P25,Patrícia Lima,1988-10-17,620,yes
H09,Lima,P26,Gabriel Lima,2015-02-22,0,
H09,Lima,P27,Sofia Lima,2019-07-11,0,
H10,Rocha,P28,Antônio Rocha,1985-06-06,410,yes
H10,Rocha,P29,Wesley Rocha,2004-04-04,950,
H11,Barbosa,P30,Neide Barbosa,1966-09-14,200,yes
H11,Barbosa,P31,Osvaldo Barbosa,1962-01-26,0,
H12,Araújo,P32,Jéssica Araújo,1996-05-18,400,yes
H12,Araújo,P33,Théo Araújo,2021-10-09,0,
H13,Cardoso,P34,Marcos Cardoso,1982-12-24,1800,yes
H13,Cardoso,P35,Elaine Cardoso,1985-03-13,380,
H13,Cardoso,P36,Laura Cardoso,2010-11-28,0,
H13,Cardoso,P37,Heitor Cardoso,2015-08-16,0,
H14,Ribeiro,P38,Vanessa Ribeiro,1998-02-20,420,yes
H14,Ribeiro,P39,Diego Ribeiro,1995-07-31,380,
H14,Ribeiro,P40,Manuela Ribeiro,2022-09-12,0,
H15,Gomes,P41,Sebastião Gomes,1957-01-20,1621,yes
H15,Gomes,P42,Kátia Gomes,1999-11-05,0,
H15,Gomes,P43,Ravi Gomes,2023-03-03,0,
H16,Teixeira,P44,Conceição Teixeira,1969-12-08,180,yes
H16,Teixeira,P45,Igor Teixeira,2013-04-15,0,
