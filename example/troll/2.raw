boot 2 frame 001
boot 2 frume 002
boot 2 frame 003
