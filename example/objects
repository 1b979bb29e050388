# name        bytes   what it needs
news.html     4000    site.css logo.png
film.html     3000    site.css film.mp4
about.html    2000    site.css logo.png
site.css      10000   font.woff2
font.woff2    50000
logo.png      20000
film.mp4      900000
