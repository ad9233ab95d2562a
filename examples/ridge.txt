# From the coast to a drill site on the ridge.
capacity 1200
reserve 100
goal 720

# from km, to km, litres for each km
stretch 0 150 1.6    # the climb
stretch 150 400 1.2  # the plateau
stretch 400 800 1.4  # sastrugi

cache 260 300        # left last season
forbid 40 110        # crevasses
