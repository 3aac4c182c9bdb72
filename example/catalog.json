{
  "releases": [
    {"id": "2002-09", "published": "2002-09-30", "edition": "base-1995", "base_year": 1995, "classification": "sic92", "frequency": "annual"},
    {"id": "2006-09", "published": "2006-09-29", "edition": "base-2003", "base_year": 2003, "classification": "sic92", "frequency": "annual"},
    {"id": "2008-09", "published": "2008-09-30", "edition": "base-2006", "base_year": 2006, "classification": "sic07", "frequency": "annual"},
    {"id": "2009-03", "published": "2009-03-31", "edition": "base-2006", "base_year": 2006, "classification": "sic07", "frequency": "annual"}
  ],
  "mappings": [
    {"id": "sic92-sic07", "published": "2008-12-01", "from": "sic92", "to": "sic07"}
  ]
}
