# files: legacy/redirect_table.py
