# The windows in which app.tests and fonts.mjs look for the lists' buttons.

# Some usual screens.
360px 480px 600px 820px 1024px 1280px 1920px

# Where the layout changes, by a @media rule or as row_buttons.css explains. A width in rems is tried
# a pixel to each side too, with each font.
40rem 48rem 58rem 72rem

# The steps in row_buttons.css are in pixels, so they're near these with any font.
769px 927px 928px 1151px 1152px
