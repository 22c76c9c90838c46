# Jigsaw classroom rooms
A relay for a jigsaw lesson across several schools. It speaks lines of text over TCP.
