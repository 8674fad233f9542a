// Keeps the route that has been drawn in each town.
