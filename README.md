# affixes

Builds and takes apart words in languages such as Indonesian and Tagalog.
