Event|Start|End|NodeList|Note
repair|2027-01-04T08:30:00|Unknown|cn[008-009]|new memory
repair|2027-01-04T08:30:00|2027-01-04T09:00:00|cn008|
outage|2027-01-04T10:15:00|2027-01-04T10:45:00|gpu[01-02]|cooling
