css/flexbox.html
css/grid.html
dom/focus.html
dom/range.html
media/autoplay.html
media/seek.html
