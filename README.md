# fillpage

A compressor with a fixed output size, which takes as much input as will fit in each storage page.
