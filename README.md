# Transfer Credit Trails

An HTTP service on Postgres that follows an applicant's credits through every college that accepted them, so that each course is valued once, from where it was really taught.
