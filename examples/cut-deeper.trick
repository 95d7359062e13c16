# The cut-deeper force. The first face-down card is always the one that began on top.
deck QH AS..7S

turnover 3        # "Cut off a few cards, and turn them over."
turnover 5        # "Now cut deeper, and turn those over too."
cut 2             # Move the face-up cards out of the way.
reveal top [QH]   # "Look at the first face-down card."
