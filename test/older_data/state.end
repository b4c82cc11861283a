
940792477 6230 8 3 5268

