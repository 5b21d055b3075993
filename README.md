# bends
A Stet package that fits connected straight segments to weighted points, and finds where they bend.
