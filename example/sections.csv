chapter,section,heading
6 Animals,6.10,Dog licenses
6 Animals,6.20,Beekeeping
6 Animals,6.30,Hitching posts
6 Animals,6.40,Strays
6 Animals,6.50,Hens
8 Noise,8.10,Quiet hours
8 Noise,8.20,Steam whistles
8 Noise,8.30,Leaf blowers
8 Noise,8.40,Sound trucks
