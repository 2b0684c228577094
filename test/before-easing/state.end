
1962727418 7022 15 2 5044
