athlete
Ann
