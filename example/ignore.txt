# Chatter
think, left, train
morning
