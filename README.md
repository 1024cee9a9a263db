# Swimming Over Dream Town

A dream journal that turns your recurring images into a town you can swim above.
