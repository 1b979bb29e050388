# name   the objects it starts from, with the highest-ranked capture first
news     news.html
film     film.html
about    about.html
