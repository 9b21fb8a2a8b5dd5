
2949900661 21291 35 2 5472
