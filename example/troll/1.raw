boot 1 frame 256
boot 1 frame 257
boot 1 frame 258
boot 1 frame 259
################
################
boot 1 frame 262
boot 1 frame 263
