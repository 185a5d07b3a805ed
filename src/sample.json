{
  "search": {"title": "Sample: CFO for a logistics group", "sectors": ["ports", "rail freight", "cold storage"], "experience": ["listed company", "acquisitions", "refinancing"]},
  "people": [
    {"name": "Marit Oakhollow", "title": "Retired chair", "organization": "Greywater Harbours", "email": "marit@example.com"},
    {"name": "Tobias Fennimore", "title": "Audit partner", "organization": "Larch & Tern", "email": "tobias@example.com"},
    {"name": "Ines Calloway-Reed", "title": "Trade editor", "organization": "The Quayside Ledger", "email": "ines@example.com"},
    {"name": "Dev Ashgrove", "title": "CFO", "organization": "Saltmarsh Terminals", "email": "dev@example.com"},
    {"name": "Lucan Brightwater", "title": "Finance director", "organization": "Northgale Ports", "email": "lucan@example.com"},
    {"name": "Oona Thistlewood", "title": "CFO", "organization": "Kittiwake Container Lines", "email": "oona@example.com"},
    {"name": "Ravi Pellingham", "title": "Group controller", "organization": "Greywater Harbours", "email": "ravi@example.com"},
    {"name": "Signe Marlowe-Okoro", "title": "Treasurer", "organization": "Blue Bollard Group", "email": "signe@example.com"},
    {"name": "Hugo Wintersgill", "title": "CFO", "organization": "Estuary Bulk", "email": "hugo@example.com"},
    {"name": "Petra Vandermoss", "title": "Former regulator", "organization": "", "email": "petra@example.com"},
    {"name": "Callum Ironside-Bey", "title": "CFO", "organization": "Fellgate Rail", "email": "callum@example.com"},
    {"name": "Yara Quillfeather", "title": "Finance director", "organization": "Longmoor Freight", "email": "yara@example.com"},
    {"name": "Anselm Drayworth", "title": "Board adviser", "organization": "Fellgate Rail", "email": "anselm@example.com"},
    {"name": "Noor Haverbrook", "title": "Controller", "organization": "Sleeper & Sons", "email": "noor@example.com"},
    {"name": "Bastian Elderkin", "title": "Head of deals", "organization": "Cinderpath Capital", "email": "bastian@example.com"},
    {"name": "Wren Okonkwo-Hale", "title": "CFO", "organization": "Tidewrack Ferries", "email": "wren@example.com"},
    {"name": "Jory Lindqvale", "title": "Founder", "organization": "Frostfern Cold Stores", "email": "jory@example.com"},
    {"name": "Maeve Sorrelby", "title": "Investor", "organization": "Hoarfrost Partners", "email": "maeve@example.com"}
  ],
  "starters": [
    {"person": "Marit Oakhollow", "sectors": ["ports"]},
    {"person": "Tobias Fennimore", "sectors": ["ports"]},
    {"person": "Ines Calloway-Reed", "sectors": ["ports"]},
    {"person": "Petra Vandermoss", "sectors": ["rail freight"]},
    {"person": "Jory Lindqvale", "sectors": ["cold storage"]},
    {"person": "Maeve Sorrelby", "sectors": ["cold storage"]}
  ],
  "calls": [
    {"source": "Marit Oakhollow", "sector": "ports", "outcome": "answered", "suggestions": [
      {"person": "Dev Ashgrove", "experience": ["listed company", "acquisitions"]},
      {"person": "Lucan Brightwater", "experience": ["acquisitions"]},
      {"person": "Oona Thistlewood", "experience": ["listed company", "refinancing"]},
      {"person": "Ravi Pellingham", "experience": ["listed company"]}
    ]},
    {"source": "Tobias Fennimore", "sector": "ports", "outcome": "answered", "suggestions": [
      {"person": "Dev Ashgrove", "experience": ["listed company", "acquisitions"]},
      {"person": "Oona Thistlewood", "experience": ["listed company", "refinancing"]},
      {"person": "Signe Marlowe-Okoro", "experience": ["refinancing"]},
      {"person": "Hugo Wintersgill", "experience": ["acquisitions", "refinancing"]}
    ]},
    {"source": "Ines Calloway-Reed", "sector": "ports", "outcome": "answered", "suggestions": [
      {"person": "Lucan Brightwater", "experience": ["acquisitions"]},
      {"person": "Oona Thistlewood", "experience": ["listed company", "refinancing"]},
      {"person": "Hugo Wintersgill", "experience": ["acquisitions", "refinancing"]},
      {"person": "Wren Okonkwo-Hale", "experience": ["acquisitions"]}
    ]},
    {"source": "Dev Ashgrove", "sector": "ports", "outcome": "answered", "suggestions": [
      {"person": "Oona Thistlewood", "experience": ["listed company", "refinancing"]},
      {"person": "Signe Marlowe-Okoro", "experience": ["refinancing"]},
      {"person": "Ravi Pellingham", "experience": ["listed company"]}
    ]},
    {"source": "Signe Marlowe-Okoro", "sector": "ports", "outcome": "answered", "suggestions": [
      {"person": "Dev Ashgrove", "experience": ["listed company", "acquisitions"]},
      {"person": "Lucan Brightwater", "experience": ["acquisitions"]},
      {"person": "Hugo Wintersgill", "experience": ["acquisitions", "refinancing"]}
    ]},
    {"source": "Hugo Wintersgill", "sector": "ports", "outcome": "declined"},
    {"source": "Petra Vandermoss", "sector": "rail freight", "outcome": "answered", "suggestions": [
      {"person": "Callum Ironside-Bey", "experience": ["listed company"]},
      {"person": "Yara Quillfeather", "experience": ["acquisitions"]},
      {"person": "Bastian Elderkin", "experience": []}
    ]},
    {"source": "Callum Ironside-Bey", "sector": "rail freight", "outcome": "answered", "suggestions": [
      {"person": "Yara Quillfeather", "experience": ["acquisitions"]},
      {"person": "Anselm Drayworth", "experience": []}
    ]},
    {"source": "Yara Quillfeather", "sector": "rail freight", "outcome": "answered", "suggestions": [
      {"person": "Callum Ironside-Bey", "experience": ["listed company"]},
      {"person": "Anselm Drayworth", "experience": []}
    ]},
    {"source": "Anselm Drayworth", "sector": "rail freight", "outcome": "answered", "suggestions": [
      {"person": "Callum Ironside-Bey", "experience": ["listed company"]},
      {"person": "Yara Quillfeather", "experience": ["acquisitions"]},
      {"person": "Noor Haverbrook", "experience": ["listed company"]}
    ]}
  ]
}
