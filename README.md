# Frames Worth Resending

A UDP server for courtside video, which decides which lost fragments are still worth resending.
