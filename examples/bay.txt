height 3      # the most containers in a stack
reach 2       # the most stacks that a lift may go sideways
capacity 35   # the heaviest container that the crane lifts, in tonnes
margin 10     # how much a container may outweigh any beneath it

# One line for each stack, left to right, with NAME:TONNES from the ground up.
stack A:24 D:26 E:18.5
stack F:30 B:12
stack C:20
stack G:4

pickup A B C D   # in the order that the trucks are due
