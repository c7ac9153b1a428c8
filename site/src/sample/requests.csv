date,household,household_name,kind,person,other_household,income,name,born,note
2026-02-09,H13,,income,P34,,0,,,The brickworks closed.
2026-03-16,H14,,birth,P46,,,Noah Ribeiro,,
2026-04-20,H15,,move_out,P42,H16,,,,
2026-04-20,H15,,move_out,P43,H16,,,,
2026-04-20,H16,,move_in,P42,H15,,,,Kátia and her son are staying with her aunt.
2026-04-20,H16,,move_in,P43,H15,,,,
2026-05-04,H12,,income,P32,,1621,,,Signed on at the bakery.
2026-06-15,H13,,income,P34,,450,,,Day work on building sites.
2026-07-01,H16,,income,P42,,300,,,
2026-08-14,H01,,birth,P47,,,Helena Silva,,Ana's daughter.
2026-10-01,H01,,move_out,P02,H17,,,,Ana has rented a room of her own.
2026-10-01,H01,,move_out,P47,H17,,,,
2026-10-05,H17,Silva (Ana),move_in,P02,H01,,,,
2026-10-05,H17,,move_in,P47,H01,,,,
2026-10-05,H17,,responsible,P02,,,,,
2026-09-07,H02,,move_out,P05,H03,,,,The children are staying with their grandmother.
2026-09-07,H03,,move_in,P05,H02,,,,
2026-09-21,H04,,move_out,P11,H05,,,,Tiago has gone to live with Camila.
2026-10-01,H06,,income,P16,,1621,,,First registered job.
2026-11-18,H06,,birth,P48,,,Cecília Ferreira,,
2026-10-12,H07,,exit,P19,,,,,Died at home.
2026-10-12,H07,,responsible,P20,,,,,
2026-11-02,H09,,move_out,P26,H10,,,,Gabriel now lives with his father.
2026-11-02,H10,,move_in,P26,H09,,,,
2026-12-01,H10,,move_out,P29,H11,,,,
2026-12-01,H11,,move_in,P29,H10,,,,Wesley has moved in with his grandparents.
2026-11-10,H08,,income,P22,,350,,,Given at the counter.
2026-11-10,H08,,income,P22,,850,,,Given on a home visit.
