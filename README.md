# Sizes From What You Kept

An HTTP service on Postgres that recommends a clothing size, by finding shoppers who kept the same
garments in the same sizes and seeing which size of this one they kept.
