# Friends You Can Join

A game presence broker. It tells each player which friends' parties have room for them and their
companions.
