# scorecut
Cuts scanned sheet music into whole lines of music as its rows of pixels arrive. It's a library for a C++ program.
