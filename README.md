# One Shelf, Many Listings

An HTTP service, on Postgres, that decides how many singles, multipacks and bundles each storefront
may advertise when they all draw on the same stock.
