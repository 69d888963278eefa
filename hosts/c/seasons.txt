Year 1: 2970 leave Alda, which records 0. Borea records 2970.
Year 2: 2953 leave Alda, which records 3547. Borea records 2953.
Year 3: 2934 leave Alda, which records 2934. Borea records 2934.
