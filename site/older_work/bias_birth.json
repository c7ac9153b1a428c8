{"households":{"H01":"Silva","H02":"Oliveira","H03":"Souza","H04":"Santos","H05":"Pereira","H06":"Ferreira","H07":"Almeida","H08":"Nascimento","H09":"Lima","H10":"Rocha","H11":"Barbosa","H12":"Araújo","H13":"Cardoso","H14":"Ribeiro","H15":"Gomes","H16":"Teixeira","H17":"Silva (Ana)"},
"registry":{"opened":"2026-01-01","start":{"people":{"P01":{"name":"Maria Silva","born":"1979-04-12","income":600.00,"home":"H01"},
"P02":{"name":"Ana Silva","born":"2005-02-03","income":380.00,"home":"H01"},
"P03":{"name":"Pedro Silva","born":"2012-09-21","income":0.00,"home":"H01"},
"P04":{"name":"Lucas Silva","born":"2016-01-30","income":0.00,"home":"H01"},
"P05":{"name":"Rita Oliveira","born":"1990-07-08","income":900.00,"home":"H02"},
"P06":{"name":"Aparecida Oliveira","born":"1963-10-12","income":300.00,"home":"H02"},
"P07":{"name":"Davi Oliveira","born":"2014-03-17","income":0.00,"home":"H02"},
"P08":{"name":"Júlia Oliveira","born":"2018-11-02","income":0.00,"home":"H02"},
"P09":{"name":"Carlos Souza","born":"1986-05-25","income":2100.00,"home":"H03"},
"P10":{"name":"Francisca Santos","born":"1975-12-01","income":350.00,"home":"H04"},
"P11":{"name":"Tiago Santos","born":"2002-06-14","income":1621.00,"home":"H04"},
"P12":{"name":"Bianca Santos","born":"2011-08-09","income":0.00,"home":"H04"},
"P13":{"name":"Camila Pereira","born":"2001-03-29","income":320.00,"home":"H05"},
"P14":{"name":"Enzo Pereira","born":"2022-05-06","income":0.00,"home":"H05"},
"P15":{"name":"Luciana Ferreira","born":"1993-01-19","income":250.00,"home":"H06"},
"P16":{"name":"José Ferreira","born":"1990-09-03","income":400.00,"home":"H06"},
"P17":{"name":"Miguel Ferreira","born":"2017-04-27","income":0.00,"home":"H06"},
"P18":{"name":"Alice Ferreira","born":"2020-12-15","income":0.00,"home":"H06"},
"P19":{"name":"Benedita Almeida","born":"1948-02-11","income":1621.00,"home":"H07"},
"P20":{"name":"Sandra Almeida","born":"1984-08-30","income":280.00,"home":"H07"},
"P21":{"name":"Caio Almeida","born":"2013-06-05","income":0.00,"home":"H07"},
"P22":{"name":"Raimundo Nascimento","born":"1971-11-23","income":500.00,"home":"H08"},
"P23":{"name":"Iracema Nascimento","born":"1974-03-02","income":120.00,"home":"H08"},
"P24":{"name":"Yara Nascimento","born":"2012-01-08","income":0.00,"home":"H08"},
"P25":{"name":"Patrícia Lima","born":"1988-10-17","income":620.00,"home":"H09"},
"P26":{"name":"Gabriel Lima","born":"2015-02-22","income":0.00,"home":"H09"},
"P27":{"name":"Sofia Lima","born":"2019-07-11","income":0.00,"home":"H09"},
"P28":{"name":"Antônio Rocha","born":"1985-06-06","income":410.00,"home":"H10"},
"P29":{"name":"Wesley Rocha","born":"2004-04-04","income":950.00,"home":"H10"},
"P30":{"name":"Neide Barbosa","born":"1966-09-14","income":200.00,"home":"H11"},
"P31":{"name":"Osvaldo Barbosa","born":"1962-01-26","income":0.00,"home":"H11"},
"P32":{"name":"Jéssica Araújo","born":"1996-05-18","income":400.00,"home":"H12"},
"P33":{"name":"Théo Araújo","born":"2021-10-09","income":0.00,"home":"H12"},
"P34":{"name":"Marcos Cardoso","born":"1982-12-24","income":1800.00,"home":"H13"},
"P35":{"name":"Elaine Cardoso","born":"1985-03-13","income":380.00,"home":"H13"},
"P36":{"name":"Laura Cardoso","born":"2010-11-28","income":0.00,"home":"H13"},
"P37":{"name":"Heitor Cardoso","born":"2015-08-16","income":0.00,"home":"H13"},
"P38":{"name":"Vanessa Ribeiro","born":"1998-02-20","income":420.00,"home":"H14"},
"P39":{"name":"Diego Ribeiro","born":"1995-07-31","income":380.00,"home":"H14"},
"P40":{"name":"Manuela Ribeiro","born":"2022-09-12","income":0.00,"home":"H14"},
"P41":{"name":"Sebastião Gomes","born":"1957-01-20","income":1621.00,"home":"H15"},
"P42":{"name":"Kátia Gomes","born":"1999-11-05","income":0.00,"home":"H15"},
"P43":{"name":"Ravi Gomes","born":"2023-03-03","income":0.00,"home":"H15"},
"P44":{"name":"Conceição Teixeira","born":"1969-12-08","income":180.00,"home":"H16"},
"P45":{"name":"Igor Teixeira","born":"2013-04-15","income":0.00,"home":"H16"}},
"responsible":{"H01":"P01","H02":"P05","H03":"P09","H04":"P10","H05":"P13","H06":"P15","H07":"P19","H08":"P22","H09":"P25","H10":"P28","H11":"P30","H12":"P32","H13":"P34","H14":"P38","H15":"P41","H16":"P44"}},
"entries":[
{"date":"2026-02-09","change":{"income":["P34",0.00]},"requests":[1]},
{"date":"2026-03-16","change":{"enter":["P46",{"name":"Noah Ribeiro","born":"2026-03-16","income":0.00,"home":"H14"}]},"requests":[2]},
{"date":"2026-04-20","change":{"move":["P42","H15","H16"]},"requests":[3,5]},
{"date":"2026-04-20","change":{"move":["P43","H15","H16"]},"requests":[4,6]},
{"date":"2026-05-04","change":{"income":["P32",1621.00]},"requests":[7]},
{"date":"2026-06-15","change":{"income":["P34",450.00]},"requests":[8]},
{"date":"2026-07-01","change":{"income":["P42",300.00]},"requests":[9]},
{"date":"2026-10-01","change":{"exit":["P35","H13"]},"requests":[30]},
{"date":"2026-11-01","change":{"enter":["P35",{"name":"Bia Ribeiro","born":"2026-11-01","income":0.00,"home":"H14"}]},"requests":[31]},
{"date":"2026-12-01","change":{"income":["P35",2000.00]},"requests":[29]}]},
"bands":{"stet_version":2,"sets":[{"list":[{"name":"Extreme poverty","up_to":109.00,"is_eligible":true},{"name":"Poverty","up_to":218.00,"is_eligible":true},{"name":"Low income","up_to":810.50,"is_eligible":false}]}]},
"open":[
{"id":10,"ask":{"date":"2026-08-14","filed_by":"H01","change":{"enter":["P47",{"name":"Helena Silva","born":"2026-08-14","income":0.00,"home":"H01"}]},"note":"Ana's daughter."}},
{"id":11,"ask":{"date":"2026-10-01","filed_by":"H01","change":{"move":["P02","H01","H17"]},"note":"Ana has rented a room of her own."}},
{"id":12,"ask":{"date":"2026-10-01","filed_by":"H01","change":{"move":["P47","H01","H17"]},"note":""}},
{"id":13,"ask":{"date":"2026-10-05","filed_by":"H17","change":{"move":["P02","H01","H17"]},"note":""}},
{"id":14,"ask":{"date":"2026-10-05","filed_by":"H17","change":{"move":["P47","H01","H17"]},"note":""}},
{"id":15,"ask":{"date":"2026-10-05","filed_by":"H17","change":{"responsible":["P02","H17"]},"note":""}},
{"id":16,"ask":{"date":"2026-09-07","filed_by":"H02","change":{"move":["P05","H02","H03"]},"note":"The children are staying with their grandmother."}},
{"id":17,"ask":{"date":"2026-09-07","filed_by":"H03","change":{"move":["P05","H02","H03"]},"note":""}},
{"id":18,"ask":{"date":"2026-09-21","filed_by":"H04","change":{"move":["P11","H04","H05"]},"note":"Tiago has gone to live with Camila."}},
{"id":19,"ask":{"date":"2026-10-01","filed_by":"H06","change":{"income":["P16",1621.00]},"note":"First registered job."}},
{"id":20,"ask":{"date":"2026-11-18","filed_by":"H06","change":{"enter":["P48",{"name":"Cecília Ferreira","born":"2026-11-18","income":0.00,"home":"H06"}]},"note":""}},
{"id":21,"ask":{"date":"2026-10-12","filed_by":"H07","change":{"exit":["P19","H07"]},"note":"Died at home."}},
{"id":22,"ask":{"date":"2026-10-12","filed_by":"H07","change":{"responsible":["P20","H07"]},"note":""}},
{"id":23,"ask":{"date":"2026-11-02","filed_by":"H09","change":{"move":["P26","H09","H10"]},"note":"Gabriel now lives with his father."}},
{"id":24,"ask":{"date":"2026-11-02","filed_by":"H10","change":{"move":["P26","H09","H10"]},"note":""}},
{"id":25,"ask":{"date":"2026-12-01","filed_by":"H10","change":{"move":["P29","H10","H11"]},"note":""}},
{"id":26,"ask":{"date":"2026-12-01","filed_by":"H11","change":{"move":["P29","H10","H11"]},"note":"Wesley has moved in with his grandparents."}},
{"id":27,"ask":{"date":"2026-11-10","filed_by":"H08","change":{"income":["P22",350.00]},"note":"Given at the counter."}},
{"id":28,"ask":{"date":"2026-11-10","filed_by":"H08","change":{"income":["P22",850.00]},"note":"Given on a home visit."}}],
"awaited":[[21,["death"]],[22,["death"]]],
"decisions":[
{"on":"2026-07-31","verdict":"approved","requests":[
{"id":1,"ask":{"date":"2026-02-09","filed_by":"H13","change":{"income":["P34",0.00]},"note":"The brickworks closed."}},
{"id":8,"ask":{"date":"2026-06-15","filed_by":"H13","change":{"income":["P34",450.00]},"note":"Day work on building sites."}}]},
{"on":"2026-07-31","verdict":"approved","requests":[
{"id":2,"ask":{"date":"2026-03-16","filed_by":"H14","change":{"enter":["P46",{"name":"Noah Ribeiro","born":"2026-03-16","income":0.00,"home":"H14"}]},"note":""}}]},
{"on":"2026-07-31","verdict":"approved","requests":[
{"id":3,"ask":{"date":"2026-04-20","filed_by":"H15","change":{"move":["P42","H15","H16"]},"note":""}},
{"id":4,"ask":{"date":"2026-04-20","filed_by":"H15","change":{"move":["P43","H15","H16"]},"note":""}},
{"id":5,"ask":{"date":"2026-04-20","filed_by":"H16","change":{"move":["P42","H15","H16"]},"note":"Kátia and her son are staying with her aunt."}},
{"id":6,"ask":{"date":"2026-04-20","filed_by":"H16","change":{"move":["P43","H15","H16"]},"note":""}},
{"id":9,"ask":{"date":"2026-07-01","filed_by":"H16","change":{"income":["P42",300.00]},"note":""}}]},
{"on":"2026-07-31","verdict":"approved","requests":[
{"id":7,"ask":{"date":"2026-05-04","filed_by":"H12","change":{"income":["P32",1621.00]},"note":"Signed on at the bakery."}}]},
{"on":"2026-10-12","verdict":{"held":["death"]},"requests":[
{"id":21,"ask":{"date":"2026-10-12","filed_by":"H07","change":{"exit":["P19","H07"]},"note":"Died at home."}},
{"id":22,"ask":{"date":"2026-10-12","filed_by":"H07","change":{"responsible":["P20","H07"]},"note":""}}]},
{"on":"2027-03-01","verdict":"approved","requests":[
{"id":29,"ask":{"date":"2026-12-01","filed_by":"H13","change":{"income":["P35",2000.00]},"note":""}}]},
{"on":"2027-03-01","verdict":"approved","requests":[
{"id":30,"ask":{"date":"2026-10-01","filed_by":"H13","change":{"exit":["P35","H13"]},"note":""}},
{"id":31,"ask":{"date":"2026-11-01","filed_by":"H14","change":{"enter":["P35",{"name":"Bia Ribeiro","born":"2026-11-01","income":0.00,"home":"H14"}]},"note":""}}]}],"corrected":[],"next_id":32}
