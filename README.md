# brackets

Recovers groups, knockout rounds and advancement links from a flat list of past matches.
