{
  "12 Mill Lane, Millbrook": ["millbrook"],
  "Hill Farm, Northshire": ["northshire"],
  "1 Capital Square": []
}
