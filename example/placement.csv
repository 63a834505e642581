block,disk
billing,a1
billing,b1
billing,c1
photos,a1
photos,b2
photos,c2
mail,a1
mail,a2
mail,c3
search,a3
search,b3
search,c2
backups,a2
backups,a3
backups,b3
