boot 1 frame 254
boot 1 frame 255
boot 1 frame 256
boot 1 frame 257
boot 1 frame 258
