# Pet Claim Line Worksheet

A full-screen terminal worksheet for pet insurance reviewers.
