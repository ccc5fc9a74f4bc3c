
423285232 13828 5 3 12303
