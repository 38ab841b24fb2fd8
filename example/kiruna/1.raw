boot 1 frame 252
boot 1 frame 253
boot 1 frame 254
boot 1 frame 255
boot 1 frame 256
################
