# name        bytes   The mirror was filled when the film ranked first.
film.html     3000
film.mp4      900000
site.css      10000
font.woff2    50000
old.png       700
