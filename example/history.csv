date,ordinance,section,action,new_section,old_text,new_text
1931-05-04,Ord. 12,6.10,enact,,,
1931-05-04,Ord. 12,6.20,enact,,,
1948-10-11,Ord. 95,8.10,enact,,,
1948-10-11,Ord. 95,8.20,enact,,,
1948-10-11,Ord. 95,8.30,enact,,,
1974-07-01,Ord. 260,8.40,enact,,,
1988-01-08,Ord. 340,6.10,amend,,The fee is $1.,The fee is $8.
1999-06-21,Ord. 488,8.30,repeal,,,
2001-02-05,Ord. 512,6.20,amend,,hitching post,Hitching-Post
2003-04-07,Ord. 540,8.30,enact,,,
2015-09-14,Ord. 700,6.20,renumber,6.30,,
2015-09-14,Ord. 700,6.20,enact,,,
2020-03-02,Ord. 801,8.20,correct,,steam whisle,steam whistle
2021-08-16,Ord. 833,6.50,amend,,"four hens, and no rooster","six hens, and no rooster"
2025-11-03,Ord. 950,8.10,amend,,after 11 p.m.,after 10 p.m.
