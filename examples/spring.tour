# The spring tour: Paris, Tokyo, then Los Angeles and Toronto.
carnet GB-27 home GB expires 2027-03-31
items GB-27: cello, cello case, harp, piccolo, timpani
forms 2027-03-01 GB-27: export 1, import 4, reexport 5, reimport 1

exit  2027-03-01 GB-27 GB: all
entry 2027-03-01 GB-27 EU: all

# The piccolo was left off the form in Paris.
exit  2027-03-08 GB-27 EU: all except piccolo
entry 2027-03-09 GB-27 JP until 2027-03-19: all

# The cello flies ahead.
exit  2027-03-15 GB-27 JP: cello, cello case
entry 2027-03-15 GB-27 US: cello, cello case

plan 2027-03-20 GB-27 JP to US: all
plan 2027-03-27 GB-27 US to CA: all
plan 2027-04-02 GB-27 CA to GB: all
