athlete
Ann
Bo
