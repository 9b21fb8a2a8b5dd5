
299144636 11053 6 6 10209
