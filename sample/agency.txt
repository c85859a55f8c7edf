agency_name,agency_url,agency_timezone
Lakeview Transit,https://example.com,America/Toronto
