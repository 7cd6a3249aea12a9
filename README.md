# tabledef

A Stet package that turns typed table descriptions into ordered SQL creation and removal scripts.
