# allocdiff

Compares allocation traces of the same job from two builds, and explains the change in peak use.
