// Checks a proposed booking against a resource's day, for a scheduling program in C.
