
1353400078 8647 11 2 5414
