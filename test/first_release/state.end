
2343820219 1482 6 2 1306
