# torn

Weaves position marks through a message, so that it can be put back together after it has been cut
at unknown places and shuffled.
