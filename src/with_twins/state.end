
170573407 26486 44 2 5708
