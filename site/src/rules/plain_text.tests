expect tidy("  Reed   bunting ") == "Reed bunting"
expect are_alike("Mill pond", " mill  POND") and not are_alike("Mill pond", "Mill ponds")
