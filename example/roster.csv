name,address
Ann Okafor,ann@riverside.example
Kim Larsen,kim@hilltop.example
