// Cuts scanned sheet music into whole lines of music as its rows of pixels arrive.
