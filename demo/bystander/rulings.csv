ruling,breaks,why
drop,0@92000,a bystander
