
2623805743 13148 16 2 5483
