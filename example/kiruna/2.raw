boot 2 frame 000
boot 2 frame 001
boot 2 frame 002
boot 2 frame 003
