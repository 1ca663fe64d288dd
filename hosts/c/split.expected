done
done
refused
done
done
