
2563106226 11891 5 3 11592
