// Fits connected straight segments to weighted points, and finds where they bend.

pub module
